.side-panel { align-self: stretch; border: 1px solid var(--border); border-radius: 12px; background: var(--card) }

.panel { display: grid; grid-template-columns: minmax(0, 1fr); gap: 12px; margin: 0; padding: 16px }
.panel :is(h2, h3, p, ol, ul) { margin: 0 }
.panel :is(ol, ul) { padding: 0; list-style: none }
.panel li { margin: 0 }
.panel h2 { font-size: 1.15rem }
.panel h3 { font-size: 0.9rem }
.panel header { display: flex; align-items: center; gap: 8px }
.panel header :is(h2, h3) { flex: 1 }
.panel section { display: grid; gap: 8px; padding-top: 12px; border-top: 1px solid var(--border) }

.swaps { display: grid; gap: 8px }
.swaps li { display: grid; gap: 2px; padding: 10px 12px; border: 1px solid var(--border); border-radius: 10px }
.swaps header { margin-bottom: 4px }
.swaps h3 { font-size: 1rem }
.swap-number {
  width: 22px;
  border-radius: 50%;
  background: var(--sea);
  color: #fff;
  font-weight: 700;
  line-height: 22px;
  text-align: center;
}
.move { display: flex; justify-content: space-between; gap: 8px; color: var(--muted-foreground); font-size: 0.82rem }
