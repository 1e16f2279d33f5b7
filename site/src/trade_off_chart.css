figure { margin: 0 0 1.5rem; font-size: .8125rem }
figcaption, .across { color: var(--foreground); font-weight: 600 }
.muted { font-weight: normal }
.across { max-width: none; margin: 0; text-align: center }

.plot { position: relative; height: 17rem; margin: 1.25rem 1.75rem 2rem 3.5rem; border-left: 1px solid var(--input) }
.level { position: absolute; inset-inline: 0; border-bottom: 1px solid var(--border) }
.level span { position: absolute; right: calc(100% + .875rem); translate: 0 -50% }
.amount { position: absolute; top: calc(100% + .75rem); translate: -50% }
.level span, .amount { color: var(--muted-foreground); font-size: .75rem }

.target {
  position: absolute;
  inset: 0 0 0 auto;
  padding: .25rem .5rem;
  overflow: hidden;
  border-left: 2px dashed var(--success-mark);
  background: var(--success-soft);
  color: var(--success);
}

.point { position: absolute; translate: -50% 50%; text-decoration: none }
.point:hover, .point:focus-visible { z-index: 1 }

.marker {
  display: grid;
  flex: none;
  place-items: center;
  width: 1.625rem;
  height: 1.625rem;
  border: 2px solid var(--background);
  border-radius: 50%;
  background: var(--primary);
  color: var(--primary-foreground);
  font-size: .75rem;
  font-weight: 600;
}

/* A count of proposals is square, and a row's number is round. */
.tied .marker { width: auto; min-width: 1.625rem; padding-inline: .25rem; border-radius: 4px; white-space: nowrap }

.marker.gentlest { background: var(--success); color: var(--background) }
.marker.outdone { border-color: var(--input); background: var(--background); color: var(--foreground) }
.marker, .target { print-color-adjust: exact }

@media (width < 40rem) {
  .amount { font-size: .625rem }
}
