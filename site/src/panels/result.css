.result {
  display: flex;
  flex-wrap: wrap;
  align-items: center;
  justify-content: center;
  gap: 8px 32px;
  outline: none;
}

h2 { margin: 0; color: var(--lamplight); font: italic 600 1.5rem/1.2 var(--font-heading) }
p { margin: 0 }
.row { justify-content: center }

.bowls { display: flex; gap: 5px }

.bowls span {
  display: grid;
  place-items: center;
  width: 36px;
  height: 36px;
  border-radius: 50%;
  background: var(--tile);
  color: var(--haze);
  font-size: 20px;
  animation: serve 0.4s backwards;
}

.bowls .warm { background: var(--lamplight); color: var(--ink); box-shadow: 0 0 14px #ffc45c66 }

@keyframes serve { from { opacity: 0; scale: 0.3 } }

/* A narrow window, or a phone on its side, has no room for the bowls. */
@media (max-width: 700px), (max-height: 500px) and (orientation: landscape) {
  .result { text-align: center }
  h2 { font-size: 1.15rem }
  .bowls { display: none }
}
