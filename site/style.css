@import "stet/look";
@import "./styles/page.css";
@import "./styles/shapes.css";
@import "./styles/chart.css";
@import "./styles/birds.css";
@import "./styles/rose.css";
@import "./styles/panel.css";
@import "./styles/pencil.css";
@import "./styles/help.css";
@import "./styles/contrast.css";

@palette { color: #e9b75f; gray: cool }
