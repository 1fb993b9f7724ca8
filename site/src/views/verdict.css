/* On a phone, the verdict would otherwise be far below the switch that was pressed. */
@media (width < 800px) {
  .under-way {
    position: fixed;
    z-index: 4;
    inset: auto 8px 8px;
    gap: 4px;
    max-height: 224px;
    overflow-y: auto;
    padding: 8px 12px;
    box-shadow: 0 8px 32px #0006;
  }

  .under-way.on-top { inset: 8px 8px auto }
}
