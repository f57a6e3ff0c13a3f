.dial { position: relative; width: 15em; margin-inline: auto; outline: none; font-size: var(--dial-size, 1rem); }
svg { display: block; width: 100%; }
.mark { position: absolute; top: 50%; left: 50%; }

/* Each button is swung out to its mark, and then turned upright again. */
button {
  position: absolute;
  display: grid;
  place-content: center;
  width: var(--size);
  height: var(--size);
  min-height: 0;
  padding: 0;
  border-radius: 50%;
  font-size: 0.8em;
  transform: translate(-50%, -50%) rotate(var(--turn)) translateY(var(--out)) rotate(calc(-1 * var(--turn)));
  touch-action: manipulation;
}

.coin { --size: 2.55em; --out: -5.4em; border: 1px dashed #93a3b8; color: #3b5478; opacity: 1; }
.coin:enabled:hover { background: #f8dc9a; }
.coin.stacked { border: 2px solid #b07d1a; background: #f0bd4a; color: #3d2a05; font-weight: 700; box-shadow: 0 3px 0 #8a5e10; }
.less { --size: 1.9em; --out: -8em; border: 1px solid var(--dim); background: var(--raised); color: var(--flour); }
.less:hover { background: var(--line); }
.topple { color: var(--dim); font-size: 0.8rem; text-align: center; }
.topple strong { color: var(--late); }
