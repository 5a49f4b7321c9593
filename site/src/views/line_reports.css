.actions { display: inline-flex; flex-wrap: wrap; gap: 0.3rem; vertical-align: middle }
.actions button { height: auto; min-height: 1.5rem; padding: 0 0.45rem; background: var(--background); font-size: 0.75rem }

@media print {
  .actions { display: none }
}
