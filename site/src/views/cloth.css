.shadow { fill: rgb(0 0 0 / 0.35); }
.rim { stroke: #b27c44; stroke-width: 2; }
.linen { stroke: #d9c49a; stroke-width: 3; }
.band { fill: none; stroke: rgb(160 120 60 / 0.07); }
.ring { fill: none; stroke: #bfa678; stroke-width: 1.2; stroke-dasharray: 5 5; }
.spoke { stroke: #c9b388; stroke-width: 1.4; }
text { text-anchor: middle; dominant-baseline: central; }
.beat-number { fill: #fbe9c6; font-size: 17px; font-weight: 600; }
.ring-names { fill: #5c4620; font: italic 19px var(--font-heading); }
.halo { fill: #f7edd6; stroke: #f7edd6; stroke-width: 12; stroke-linejoin: round; }

/* On a phone, either way up, the table is drawn at about a third of its size. */
@media (width < 40rem), (height < 32rem) {
  .beat-number { stroke: #5e3719; stroke-width: 7; stroke-linejoin: round; paint-order: stroke; font-size: 34px; }
  .ring-names { font: 600 35px var(--font-sans); }
  .halo { stroke-width: 15; }
}
