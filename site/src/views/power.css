button {
  flex: none;
  display: grid;
  place-items: center;
  width: 24px;
  height: 24px;
  min-height: 0;
  border-radius: 50%;
  color: var(--stored);
  font-size: 12px;
  cursor: pointer;
}

button:hover { background: #8884 }
button[aria-checked="false"] { background: #dc3545; color: white }
