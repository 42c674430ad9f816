.code { font: 700 clamp(1.5rem, 6vw, 3.5rem) ui-monospace, monospace; letter-spacing: 0.12em }
