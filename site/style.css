@import "stet/look";
@import "./styles/page.css";
@import "./styles/chart.css";
@import "./styles/birds.css";
@import "./styles/panel.css";

@palette { color: #e9b75f; gray: cool }
