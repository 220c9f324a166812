/* Each hour sets the same few colors, and the scenery fades from one set to the next. */
.sky {
  --iron: #262a3d;
  --window: #3d4a66;
  --cloud: #ffffffb0;
  overflow: hidden;
  background: linear-gradient(transparent 5%, currentColor 75%) var(--zenith);
  color: var(--horizon);
  transition: background-color 1.2s, color 1.2s;
}
.morning {
  --zenith: #a5cbe0; --horizon: #fdeacb; --sea: #6fa9b8; --hill: #7f9a6c; --far: #b6c1a8;
  --wall: #fff6e6; --tiles: #c8643c; --sun: #fff8dc; --sun-at: -300px 96px;
}
.afternoon {
  --zenith: #62aee0; --horizon: #d9f0f4; --sea: #3b8cab; --hill: #6d9557; --far: #9cbba5;
  --wall: #ffffff; --tiles: #cf5f33; --sun: #fffbe0; --sun-at: 350px 52px;
}
.evening {
  --zenith: #8672b0; --horizon: #ffc48c; --sea: #6a6a9c; --hill: #5a5f60; --far: #a88b93;
  --wall: #ecc3ac; --tiles: #9c4a3a; --sun: #fff0b8; --sun-at: 292px 214px;
  --window: #fff0a8; --cloud: #ffd9c9a0;
}
.night {
  --zenith: #0d1330; --horizon: #3a4a80; --sea: #1d2a52; --hill: #1a233c; --far: #27335a;
  --wall: #4f5b86; --tiles: #3d3350; --sun: #f2f0dc; --sun-at: 330px 70px;
  --window: #ffd873; --cloud: #8b98cc28; --iron: #aab5d8;
}

svg { display: block; width: 100%; height: 100%; overflow: visible }
svg * { transition: fill 1.2s, stroke 1.2s, opacity 1.2s, translate 1.8s ease-in-out }

.stars { fill: white; opacity: 0 }
.night .stars { opacity: 0.8 }
.sun { fill: var(--sun); translate: var(--sun-at) }
.clouds { fill: var(--cloud); animation: drift 60s ease-in-out infinite alternate }

.sea { fill: var(--sea) }
.waves { fill: none; stroke: white; stroke-linecap: round; opacity: 0.3 }
.hull { fill: #242a42 }
.smoke { fill: none; stroke: var(--cloud); stroke-width: 6; stroke-linecap: round }

.hill { fill: var(--hill) }
.far { fill: var(--far) }
.wall { fill: var(--wall) }
.ocher { fill: color-mix(in srgb, var(--wall) 72%, #e0a030) }
.rose { fill: color-mix(in srgb, var(--wall) 78%, #d0605a) }
.tiles { fill: var(--tiles) }
.window { fill: var(--window) }
.unlit { fill: #3d4a66 }

.eaves { fill: #232b47 }
.ridge { fill: none; stroke: var(--tiles); stroke-width: 9; stroke-dasharray: 21 1.5 }
.spindle { stroke: #d9894a; stroke-width: 4 }

@keyframes drift { to { translate: 90px 0 } }
