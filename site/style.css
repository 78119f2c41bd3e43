@import "stet/look";
@import "./styles/colors.css";
@import "./styles/layout.css";
@import "./styles/chart.css";
@import "./styles/report.css";
@import "./styles/panels.css";
@import "./styles/small-screens.css";
@import "./styles/print.css";

@palette { color: #14607f }
