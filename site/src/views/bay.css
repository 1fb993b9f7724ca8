.bay { position: relative; display: block; min-width: 0; border-radius: 3px; cursor: pointer }

.gauge {
  display: flex;
  flex-direction: column;
  height: 30px;
  overflow: hidden;
  border-radius: 3px;
  background: #0b1017;
}

.gauge span { flex: none; transition: height 0.35s, background-color 0.35s }

/* The copies of items that are short do use stranded space, so the hatching gives way to them. */
.gauge .paint-stranded { flex: 0 1 auto; margin-bottom: auto }

.down .paint-stored { background: #e5484d }
.down .paint-stranded { opacity: 0.25 }

.size {
  display: block;
  overflow: hidden;
  color: #b9c4d3;
  font-size: 10px;
  line-height: 1.4;
  text-align: center;
}

.traced .gauge { box-shadow: 0 0 0 2px white, 0 0 12px 3px #fffa }
.traced .size { color: white; font-weight: 700 }
.selected { outline: 2px solid var(--stored); outline-offset: 1px }
