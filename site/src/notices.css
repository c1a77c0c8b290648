.notices {
  position: absolute;
  top: 3px;
  right: calc(var(--card-width, 0px) + 8px);
  display: flex;
  flex-wrap: wrap;
  justify-content: end;
  gap: 4px;
  pointer-events: none;
}

.notices p {
  margin: 0;
  padding: 3px 9px;
  border-radius: var(--radius);
  color: var(--paper);
  background: var(--ink);
  font-size: 0.8rem;
  line-height: 1.2;
}
