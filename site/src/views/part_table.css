.parts { max-height: 24rem }
.parts :global(tr:has([aria-pressed="true"])) { --row-background: var(--muted) }
.parts :global(:is(th, td)) { padding-inline: 0.4rem }
.link { text-align: start; white-space: pre-wrap; overflow-wrap: anywhere }
small { display: block; white-space: normal }
