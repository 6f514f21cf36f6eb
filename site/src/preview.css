.stage { overflow-x: auto; padding: 1rem; border-radius: var(--radius); background: var(--mat) }

.sheet {
  box-sizing: border-box;
  width: 320px;
  padding: 16px;
  border-radius: 8px;
  background: var(--paper);
  box-shadow: 0 1px 2px #0002, 0 6px 18px -8px #0003;
  font-size: 18px;
  line-height: 1.8;
  white-space: pre-wrap;
  overflow-wrap: normal;
}

.legend {
  display: flex;
  flex-wrap: wrap;
  gap: 0.35rem 1rem;
  margin: 0;
  padding: 0;
  color: var(--muted-foreground);
  font-size: 0.8125rem;
  list-style: none;

  li { margin: 0 }
  .tick { margin-inline: 0 0.15rem; background-position: center }
  .name, .unknown { padding-inline: 0.4em; color: var(--foreground) }
}
