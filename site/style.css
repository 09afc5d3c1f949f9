@import "stet/look";

@palette { color: #ffd21f; gray: cool }

main {
  position: fixed;
  inset: 0;
  overflow: hidden;
}

#stage {
  position: absolute;
  inset: 0;
  width: 100%;
  height: 100%;
}
