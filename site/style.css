@import "stet/look";

@palette { color: #d9a531; gray: warm }

#stage { display: block; width: 1080px; aspect-ratio: 3 / 2 }
