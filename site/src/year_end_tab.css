.lines { display: inline-grid; justify-items: start; vertical-align: middle }
.lines small { max-width: 14rem; color: var(--muted-foreground); line-height: 1.25 }
.median { white-space: nowrap }
.badge { margin: 0 }

@media print {
  button.small { display: none }
}
