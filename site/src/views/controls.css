.controls { display: flex; flex-wrap: wrap; gap: 10px 16px }
fieldset { flex: 1 1 180px; display: block; min-width: 0; margin: 0; padding: 0; border: 0 }
.levels { flex: 3 1 320px }

legend, label {
  margin: 0 0 4px;
  padding: 0;
  color: var(--muted-foreground);
  font-size: 12.5px;
  font-weight: 500;
}

.cap { flex: 1 1 180px; min-width: 0 }
.cap label { display: block }
.cap select { width: 100%; height: 48px; border-radius: 11px }

.choices { display: flex; gap: 2px; padding: 3px; border-radius: 11px; background: var(--accent) }

button {
  flex: 1;
  flex-direction: column;
  gap: 0;
  min-width: 0;
  height: 42px;
  padding: 0;
  border: 0;
  background: none;
  box-shadow: none;
  line-height: 1.2;
}

button:hover { background: var(--muted) }
button[aria-pressed="true"] { background: var(--primary); color: var(--primary-foreground) }
small { color: inherit; font-weight: 400 }
