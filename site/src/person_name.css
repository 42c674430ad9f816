/* A name can close the isolate that <bdi> opens, but can't get out of a box of its own. The clip
   leaves room for accents, and stops a tower of them from reaching the next line. */
.person {
  display: inline-block;
  max-width: 100%;
  vertical-align: top;
  clip-path: inset(-0.2em);
  text-decoration: inherit;
}
