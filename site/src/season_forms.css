.season-form { --field-columns: repeat(2, min(7rem, 27%)) }
.season-form :global(.form-line) { overflow-wrap: anywhere }
