.sky-sun { --zenith: #8cc6dc; --horizon: #fbefc9; --cloud: #fffdf4 }
.sky-cloud { --zenith: #a9bcc4; --horizon: #e9e6d4; --cloud: #f1f0e8 }
.sky-rain { --zenith: #8b9aa5; --horizon: #bcc4bf; --cloud: #717f8b }

.bloom-dandelion { --meadow: #86ad5c; --leaves: #8fb862; --flower: #ffd52e }
.bloom-apple { --meadow: #79a850; --leaves: #6fa352; --flower: #fff5f2 }
.bloom-gap { --meadow: #8ba34d; --leaves: #528a47; --flower: transparent }
.bloom-lime { --meadow: #b0ac55; --leaves: #5b8c42; --flower: #d9553b }

.zenith { stop-color: var(--zenith) }
.horizon { stop-color: var(--horizon) }
.sun { fill: #fff3b8 }
.cloud { fill: var(--cloud) }
.far-hill { fill: color-mix(in srgb, var(--zenith) 60%, #b3c58f) }
.near-hill { fill: color-mix(in srgb, var(--meadow) 60%, var(--horizon)) }
.hedge { fill: color-mix(in srgb, var(--leaves) 60%, #3f6652) }
.meadow { fill: var(--meadow) }
.mown { fill: #fff6c2; opacity: 0.16 }
.tuft { fill: none; stroke: color-mix(in srgb, var(--meadow) 65%, #1e3d1a); stroke-width: 1.3; stroke-linecap: round }
.flower { fill: var(--flower) }
.trunk { fill: #64482f }
.leaves { fill: var(--leaves) }
.shaded-leaves { fill: color-mix(in srgb, var(--leaves) 78%, #17361f) }
.blossom { fill: #ffe1e6 }
.lime .blossom { fill: #f3ee9f }
.rain { stroke: #eef5fa; stroke-width: 1.3; stroke-linecap: round; opacity: 0.6 }

@media (prefers-reduced-motion: no-preference) {
  .cloud { animation: drift 24s ease-in-out infinite alternate }
  .rain path { animation: fall 0.5s linear infinite }
}
@keyframes drift { to { translate: 50px 0 } }
@keyframes fall { to { translate: -26px 120px } }
