.portrait {
  display: block;
  flex: none;
  width: var(--portrait-size, 100%);
  height: var(--portrait-size, 100%);
  border-radius: 50%;
  fill: none;
  stroke-linecap: round;
}
