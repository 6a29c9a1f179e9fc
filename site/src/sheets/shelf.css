.shelf { display: flex; flex-wrap: wrap; gap: 8px 14px; print-color-adjust: exact }
.crate { display: flex; gap: 3px }

.bottle {
  position: relative;
  width: 12px;
  height: 36px;
  background: linear-gradient(var(--swatch), var(--swatch)) bottom / 100% 100% no-repeat, #8884;
  clip-path: polygon(30% 0, 70% 0, 70% 20%, 100% 40%, 100% 96%, 88% 100%, 12% 100%, 0 96%, 0 40%, 30% 20%);
}

/* These are the cap and the label. */
.bottle::before, .bottle::after { content: ""; position: absolute; inset-inline: 0 }
.bottle::before { height: 12%; background: #1d6b4a }
.bottle:not(.last)::after { top: 55%; height: 24%; background: #fffc }
