/* The header and the names stay in view while the scores scroll, and the focus keeps clear of them. */
@media screen {
  .marks { max-height: 75dvh; margin-inline: 0; padding-inline: 0; scroll-padding: 10rem 0 0 150px }
}

/* Names are never shortened, since two names may differ only at the end. */
.member, .email, .exercise { white-space: normal; overflow-wrap: anywhere }
.email, .exercise { font-size: 0.8rem }
.email, .exercise div { font-weight: 400 }
.exercise { text-align: end; line-height: 1.25 }

/* The header mustn't crowd out the rows. An ordinary headline fits, however long it is. */
.exercise a { display: -webkit-box; -webkit-box-orient: vertical; -webkit-line-clamp: 7; overflow: hidden; color: inherit }
.marks :global(th) { vertical-align: bottom; padding-block: 0.5rem }
