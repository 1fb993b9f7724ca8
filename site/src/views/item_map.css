.map { display: grid; grid-template-columns: repeat(auto-fill, minmax(18px, 1fr)); gap: 3px }
.map.dense { grid-template-columns: repeat(auto-fill, minmax(7px, 1fr)); gap: 1px }

label {
  position: relative;
  aspect-ratio: 1;
  margin: 0;
  min-height: 0;
  padding: 0;
  border-radius: 22%;
  transition: background-color 0.35s;
}

label:hover, label:has(:checked, :focus-visible) {
  z-index: 1;
  outline: 2px solid var(--foreground);
  outline-offset: 1px;
}

input {
  position: absolute;
  inset: 0;
  width: 100%;
  height: 100%;
  margin: 0;
  opacity: 0;
  cursor: pointer;
}

.trace {
  padding: 8px 12px;
  border-radius: 8px;
  background: var(--secondary);
  font-size: 12.5px;
  overflow-wrap: anywhere;
}

.trace header { display: flex; justify-content: space-between }
.down { color: var(--destructive); text-decoration: line-through }
