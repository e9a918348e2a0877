.turntable { display: grid; justify-items: center; gap: 0.5rem; margin: 0 }
.platter { position: relative; width: min(100%, var(--disc-size, 19rem)); overflow: hidden; border-radius: 50% }

figcaption { color: var(--wax); font: italic 1rem/1.25 var(--font-heading); text-align: center }

@media (prefers-reduced-motion: no-preference) {
  .needle {
    position: absolute;
    inset: 0;
    background: conic-gradient(#120d0880, transparent 60%, transparent 92%, #ffe9b030 99.7%, #fff3d4 99.8%);
    mask: radial-gradient(closest-side, transparent 13%, black 14%);
    animation: sweep linear infinite;
  }
}
@keyframes sweep { to { rotate: 1turn } }

@media (forced-colors: active) {
  .needle { forced-color-adjust: none }
}
