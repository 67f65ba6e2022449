@import "stet/look";
@import "./styles/layout.css";
@import "./styles/map.css";
@import "./styles/panels.css";

@palette { color: #0f6a94 }

:root {
  --font-size: 14px;
  --sea: #0e4f73;
  --deep-sea: #082c42;
}

/* The ratings differ in lightness as well as hue, for those who can't tell red from green. */
.rated-good { --rating: #c9f5e0; --on-rating: #083b27 }
.rated-watch { --rating: #ffdf6b; --on-rating: #443200 }
.rated-low { --rating: #ff9a47; --on-rating: #3f1a00 }
.rated-critical { --rating: #d0222f; --on-rating: #fff }

.level {
  padding: 1px 7px;
  border-radius: 99px;
  background: var(--rating);
  color: var(--on-rating);
  font-weight: 600;
  font-variant-numeric: tabular-nums;
  print-color-adjust: exact;
}
