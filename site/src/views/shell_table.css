.shells { max-height: 24rem }
.shells :global(tr:has([aria-pressed="true"])) { --row-background: var(--muted) }
