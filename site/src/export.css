.figures {
  display: flex;
  gap: 1.75rem;
  margin: 0;

  dt { color: var(--muted-foreground); font-size: 0.8125rem; font-weight: 400 }
  dd { margin: 0; font-size: 1.375rem; font-weight: 600; font-variant-numeric: tabular-nums }
}

#code { --code-max-height: 18rem }
#code :global(:is(pre, code)) { font-family: var(--font-mono) }
textarea { width: 100%; max-height: 18rem; font-size: 1rem; line-height: 1.75 }
