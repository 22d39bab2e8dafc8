/* A phone shows the latest notice alone, in a strip that's under half as tall as the header. So
   it has room over the header, or else below the conditions once the page has scrolled that far.
   #notices has Stet's own, such as for full storage. */
@media (max-width: 600px) and (orientation: portrait),
  (max-width: 960px) and (max-height: 500px) and (orientation: landscape) {
  :global(.toasts), :global(#notices) {
    --toasts-inset: 0 0 auto;
    --strip: 34px;
    inset: var(--toasts-inset);
    width: auto;
    max-width: none;
    margin: 0;
    padding: 0;
    border-radius: 0;
    pointer-events: none;
  }

  :global(.toasts.at-foot), :global(main:has(.at-foot) ~ #notices) { --toasts-inset: auto 0 0 }
  :global(.toast:not(:first-child)), :global(#notices p:not(:last-child)) { display: none }
  :global(main:has(.toast) ~ #notices) { display: none }

  :global(.toast), :global(#notices p) {
    width: auto;
    max-width: none;
    min-height: var(--strip);
    margin: 0;
    padding: 0 4px 0 12px;
    border: none;
    border-radius: 0;
    background: var(--foam);
    color: var(--deep);
    font-size: 13px;
    line-height: 15px;
    animation: none;
    pointer-events: none;
  }

  :global(.toast button), :global(#notices button) {
    height: var(--strip);
    min-height: 0;
    padding-block: 0;
    color: inherit;
    pointer-events: auto;
  }
}

@media (max-width: 960px) and (max-height: 500px) and (orientation: landscape) {
  :global(.toasts), :global(#notices) { --strip: 23px }
}
