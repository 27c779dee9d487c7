@import "stet/look";
@import "./styles/page.css";
@import "./styles/chart.css";

@palette { color: #e9b75f; gray: cool }
