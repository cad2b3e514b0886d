@import "stet/look";
@import "./plate.css";

@palette { color: #c8452c; gray: warm }

.engraving { height: 100dvh }
