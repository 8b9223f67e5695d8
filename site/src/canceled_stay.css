.bring-back { align-self: center; justify-self: center }
.empty { padding-block: 1.5rem 0.5rem }
