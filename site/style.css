@import "stet/look";
@import "./styles/page.css";
@import "./styles/plot.css";
@import "./styles/funnel.css";
@import "./styles/close_up.css";
@import "./styles/overview.css";
@import "./styles/tables.css";
@import "./styles/forms.css";

@palette { color: #0e7c86; gray: cool; buttons: ink }

/* Too much is always orange and too little is always blue, which the color-blind can tell apart. */
:root {
  --excess: light-dark(#c2500a, #ffa057);
  --shortfall: light-dark(#2760d8, #7fadff);
  --water: light-dark(#0b7480, #4fd0d8);
  --bolus: light-dark(#8a3fb8, #cf9df5);
  --rule: color-mix(in oklab, var(--foreground) 8%, transparent);
}

.excess { --tone: var(--excess) }
.shortfall { --tone: var(--shortfall) }
