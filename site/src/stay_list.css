/* The look would cut this short, where it's wider than its card. */
.summary { white-space: normal; overflow-wrap: anywhere }
.summary span { display: inline-block }
