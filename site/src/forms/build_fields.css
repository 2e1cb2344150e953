.pair { display: grid; grid-template-columns: 1fr 1fr; gap: 1rem }
.pair > label, .line { display: grid; gap: 0.35rem; min-width: 0 }
