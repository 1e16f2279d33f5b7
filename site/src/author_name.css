/* An address wraps, and is never cut short, since its end is what tells a stranger's apart. */
.name, .email { overflow-wrap: anywhere }
.email { display: inline-block; max-width: 100%; color: var(--muted-foreground); word-break: break-all }
.email > span { margin-inline-end: .25rem }
