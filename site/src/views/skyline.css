.charts { display: flex; flex-direction: column; gap: 8px }

figure {
  position: relative;
  flex: 1;
  display: flex;
  min-height: 110px;
  margin: 22px 0 34px;
  border-bottom: 1px solid var(--input);
}

figure.crowded { margin-bottom: 4px }

figcaption {
  position: absolute;
  inset: -22px 0 auto auto;
  margin: 0;
  color: var(--muted-foreground);
  font-size: 12px;
}

figcaption i { display: inline-block; width: 20px; margin-right: 6px; vertical-align: middle }
figcaption i, .waterline { border-top: 2px dashed var(--foreground) }
.waterline { position: absolute; inset-inline: 0; transition: bottom 0.3s; pointer-events: none }

.zone, .group {
  position: relative;
  flex: 1;
  display: flex;
  flex-direction: column;
  justify-content: end;
  min-width: 0;
}

.zone > div, .group > div { margin-inline: 12%; transition: height 0.3s }
.of-use { background: linear-gradient(var(--stored), var(--spare)) }

.label {
  position: absolute;
  inset: calc(100% + 4px) 0 auto;
  color: var(--muted-foreground);
  font-size: 11.5px;
  line-height: 1.3;
  text-align: center;
  white-space: nowrap;
}

.label b { display: block; overflow: hidden; color: var(--foreground); text-overflow: ellipsis }
.crowded .label { display: none }
