.exchange {
  display: grid;
  gap: 0.7rem;
}

.said {
  font: 1.35rem / 1.3 var(--font-heading);
}

.replier {
  font-size: 0.85rem;
  font-weight: 600;
}

.reply {
  font: italic 1.1rem / 1.4 var(--font-heading);
}
