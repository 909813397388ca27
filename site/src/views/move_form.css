.move { gap: 8px; padding: 8px 10px; border: 1px dashed var(--primary); border-radius: 8px }
.row { --gap: 6px }
