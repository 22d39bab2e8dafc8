.result {
  position: absolute;
  top: 50%;
  left: 50%;
  display: grid;
  justify-items: center;
  gap: 8px;
  width: min(420px, 92%);
  padding: 28px 20px;
  translate: -50% -50%;
  border: 1px solid #9fe3ff47;
  border-radius: 20px;
  background: #061e34f0;
  box-shadow: 0 20px 60px #0008;
  text-align: center;
  animation: surface 0.5s ease-out;
}

h2 { margin: 0; font: 700 2.1rem / 1.15 var(--font-heading) }
p { margin: 0; color: var(--mist) }
.prize { display: flex; align-items: center; gap: 10px; margin-top: 6px; color: var(--foam) }
.pearl { width: 22px }
.choices { display: flex; flex-wrap: wrap; justify-content: center; gap: 10px; margin-top: 12px }

@media (max-width: 600px) {
  .result { padding: 22px 8px; font-size: 0.88rem }
  h2 { font-size: 1.7rem }
}

/* The water may be only 200 pixels wide here, and it cuts off whatever is outside it. */
:global(.short-phone) .result { gap: 4px; padding: 10px 8px; font-size: 0.8rem; line-height: 1.3 }
:global(.short-phone) h2 { font-size: 1.3rem }
:global(.short-phone) .choices { gap: 6px; margin-top: 4px }
:global(.short-phone) .choices button { padding-inline: 10px; font-size: inherit }

@keyframes surface {
  from { opacity: 0 }
}
