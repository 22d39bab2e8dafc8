/* A phone shows the latest notice alone, in a strip over the header, or else at the foot of the
   window. #notices has Stet's own, such as for full storage. It follows the page, unless a dialog
   is open, and then it's inside that. */
:global(.phone .toasts), :global(.phone #notices), :global(.phone ~ #notices) {
  --toasts-inset: 0 0 auto;
  --strip: 34px;
  inset: var(--toasts-inset);
  width: auto;
  max-width: none;
  margin: 0;
  padding: 0;
  border-radius: 0;
  pointer-events: none;
}

:global(.sideways-phone .toasts),
:global(.sideways-phone #notices),
:global(.sideways-phone ~ #notices) { --strip: 23px }

:global(.phone .at-foot), :global(.phone:has(.at-foot) ~ #notices) { --toasts-inset: auto 0 0 }

:global(.phone .toast:not(:first-child)),
:global(.phone #notices p:not(:last-child)),
:global(.phone ~ #notices p:not(:last-child)),
:global(.phone:has(.toast) ~ #notices) { display: none }

:global(.phone .toast), :global(.phone #notices p), :global(.phone ~ #notices p) {
  width: auto;
  max-width: none;
  min-height: var(--strip);
  margin: 0;
  padding: 0 4px 0 12px;
  border: none;
  border-radius: 0;
  background: var(--foam);
  color: var(--deep);
  font-size: 13px;
  line-height: 15px;
  animation: none;
  pointer-events: none;
}

:global(.phone .toast button), :global(.phone #notices button), :global(.phone ~ #notices button) {
  height: var(--strip);
  min-height: 0;
  padding-block: 0;
  color: inherit;
  pointer-events: auto;
}
