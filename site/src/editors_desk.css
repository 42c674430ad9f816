.tally { gap: 1rem; justify-content: space-between }
.tally .stack { flex: 1 1 16rem; gap: 0.6rem; margin-right: 2rem }
.tally h2 { font-size: 1.75rem }
progress { width: 100% }
.columns { --column-width: 14rem }
li { align-items: center }
.name { overflow-wrap: anywhere }
