.form-dialog { width: min(34rem, 100vw - 2rem); max-width: none }
h2 { margin: 0; overflow-wrap: anywhere }
