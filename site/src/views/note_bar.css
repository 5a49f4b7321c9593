.note-bar {
  display: flex;
  align-items: center;
  gap: 1rem;
  min-height: 4.25rem;
  padding: 0.4rem 1rem;
  border-block: 1px solid var(--border);
  background: var(--background);
}

.names { display: flex; flex: 1; align-items: center; gap: 0.9rem }
.western { min-width: 3.2rem; color: var(--primary-text); font: 600 2rem/1 var(--font-heading) }
p { margin: 0 }

.piano { flex: none; width: 18.5rem }
rect { fill: #fffdf8; stroke: #8d8174; stroke-width: 0.75 }
text { fill: #9d2b22; font-size: 8.5px; font-weight: 700; text-anchor: middle }
.black rect { fill: #2b1d16 }
.black text { fill: #f6d9a8 }
.pressed rect { fill: #f4b942 }
.pressed text { fill: #2b1d16 }

@media (width < 40rem), (60rem <= width < 72rem) { .piano { display: none } }
@media print { .note-bar { display: none } }
