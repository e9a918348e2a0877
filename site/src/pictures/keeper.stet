// The beekeeper, kneeling with her eyes shut and one ear against a hive that stands at the origin.
pub view Keeper() {
  <g stroke-linecap="round" stroke-linejoin="round" fill="none">
    <ellipse cx="-112" cy="8" rx="52" ry="7" fill="#1d1a08" opacity="0.2"/>
    // Her legs and boots.
    <path d="M-122-30l28 27h-32" stroke="#3f5670" stroke-width="20"/>
    <path d="M-128-1h-21l-4 5" stroke="#3b2b1e" stroke-width="14"/>
    // Her smock and scarf.
    <path d="M-120-36q6-28 26-42" stroke="#faf3e1" stroke-width="36"/>
    <path d="M-93-95l14 13" stroke="#c4503a" stroke-width="8"/>
    // Her arm, with a hand flat on the box.
    <path d="M-70-53l18-9" stroke="#dca47a" stroke-width="9"/>
    <path d="M-98-72l17 23 12-4" stroke="#e3d7ba" stroke-width="12"/>
    // Her hair and face.
    <circle cx="-88" cy="-102" r="8" fill="#8d8780"/>
    <circle cx="-70" cy="-102" r="17" fill="#e6b088"/>
    <g transform="translate(-70 -102) rotate(16)">
      <path d="M-10 0q3 3 6 0M3 0q3 3 6 0M-3 9q3 2 6 0" stroke="#4a2e1c" stroke-width="1.4"/>
      // Her straw hat.
      <path d="M-15-11q0-17 15-17t15 17Z" fill="#e9cd86"/>
      <path d="M-14-14h28" stroke="#c4503a" stroke-width="3.5"/>
      <path d="M-29-8q29-6 54 0" stroke="#d9b765" stroke-width="5"/>
    </g>
  </g>
}
