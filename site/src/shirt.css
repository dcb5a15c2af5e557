.shirt {
  position: relative;
  container-type: inline-size;
  aspect-ratio: 1;
  border-radius: calc(var(--radius) * 1.4);
  background: color-mix(in oklab, currentColor 14%, color-mix(in oklab, var(--muted) 92%, white));
}

svg { position: absolute; inset: 8%; width: 84%; height: 84%; filter: drop-shadow(0 2cqw 2cqw #0003) }
.cloth { fill: currentColor }
.shade { fill: #0004 }
.seam { fill: none; stroke: #8885; stroke-width: .8 }

.print {
  position: absolute;
  inset: 31% 31% 35%;
  display: flex;
  align-items: center;
  justify-content: center;
  overflow: hidden;
  font-size: 5.6cqw;
  font-weight: 800;
  line-height: 1.1;
  text-align: center;
  text-transform: uppercase;
  overflow-wrap: anywhere;
}

.print.long { font-size: 4cqw }
.print img { width: 100%; height: 100%; object-fit: contain }
