/* A long name is shortened, so that its button and its arrow fit. */
.button { max-width: 100% }
.button :global(.person) { max-width: 15rem; overflow: hidden; text-overflow: ellipsis }
