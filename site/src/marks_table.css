/* The header and the names stay in view while the scores scroll. */
@media screen {
  .marks { max-height: 75dvh }
}

/* Nothing is shortened, since two names or headlines may differ only at the end. */
.member, .email, .exercise { white-space: normal; overflow-wrap: anywhere }
.email, .exercise { font-size: 0.8rem }
.email, .exercise div { font-weight: 400 }
.exercise { text-align: end; vertical-align: bottom; padding-block: 0.5rem }
.exercise a { color: inherit }
