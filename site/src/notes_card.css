/* The tint keeps a private note from being confused with a message to the traveler. */
.notes { border-color: light-dark(#eedfa8, #4d4420); background: light-dark(#fffbea, #211e12) }
.note { margin: 0; white-space: pre-wrap; overflow-wrap: anywhere }
