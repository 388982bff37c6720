.shells { max-height: 24rem }
.shells :global(tr:has([aria-pressed="true"])) { --row-background: var(--muted) }
.shells :global(:is(th, td)) { padding-inline: 0.4rem }
.distrust { display: block; white-space: normal }
