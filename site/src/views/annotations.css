.piece-labels, .defect-labels, .ruler { position: relative; margin: 0; padding: 0; list-style: none }
.piece-labels li, .defect-labels li, .ruler span { position: absolute; margin: 0; white-space: nowrap }

.piece-labels { height: 4.25rem; line-height: 1.35 }
.piece-labels li {
  container-type: inline-size;
  inset-block: 0;
  display: flex;
  flex-direction: column;
  align-items: center;
  justify-content: end;
}
.class, .price { font-weight: 650 }
.sizes, .waste { color: var(--muted-foreground); font-size: 0.8rem }
.left-behind { text-align: center; white-space: normal }
.price { font-variant-numeric: tabular-nums }

@container (width < 124px) {
  .sizes { display: none }
  .price, .class { font-size: 0.78rem }
  .heading { display: grid; justify-items: center }
}
@container (width < 80px) { .price, .class { display: none } }
@container (width < 36px) { .waste { display: none } }

.proposed-logs { position: relative; height: 4rem; margin-top: 0.5rem; font-size: 0.78rem; line-height: 1rem }
.proposed-logs div { position: absolute }

/* A line shows whole or not at all. If it's wider than its log, it wraps out of sight. */
.proposed-logs p { display: flex; flex-wrap: wrap; justify-content: center; height: 1rem; margin: 0; overflow: hidden; white-space: nowrap }
.proposed-logs p::before { content: ""; width: 2px; height: 1rem }

.over { position: absolute; top: 52%; translate: -50% -50% }
.over .log-number { background: #fff; color: #1f1002 }

.tape {
  position: absolute;
  top: 52.5%;
  translate: -50% -50%;
  rotate: -90deg;
  padding: 0 0.3rem;
  border: 1px solid #4a2a1066;
  border-radius: 2px;
  background: #fff6d8;
  color: #3d2008;
  font-size: 0.68rem;
  line-height: 1.25;
  white-space: nowrap;
  pointer-events: none;
}

.defect-labels li {
  display: flex;
  justify-content: center;
  border-top: 4px solid;
  color: var(--defect);
  font-size: 0.78rem;
  font-weight: 600;
  line-height: 1.4;
}

.ruler { height: 1.5rem; border-top: 1px solid var(--input); color: var(--muted-foreground) }
.ruler span { translate: -50%; padding-top: 0.35rem; font-size: 0.72rem }
.ruler span::before { content: ""; position: absolute; top: 0; left: 50%; height: 5px; border-left: 1px solid }

.length-sum { margin: 0; color: var(--muted-foreground); font-size: 0.9rem }
.length-sum span { white-space: nowrap }
.length-sum strong { color: var(--foreground) }
