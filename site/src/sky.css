.sky { --iron: #262a3d; overflow: hidden }
svg { display: block; width: 100%; height: 100%; overflow: visible }
