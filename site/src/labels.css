.part-name { overflow-wrap: anywhere }

.numeral {
  display: inline-block;
  min-width: 1.35rem;
  border: 1px solid;
  border-radius: 1rem;
  font: 700 0.78rem/calc(1.35rem - 2px) var(--font-narrow);
  text-align: center;
}

.reading { color: var(--tone); font: 700 0.8rem var(--font-narrow); letter-spacing: 0.07em; text-transform: uppercase }
.untested { font-weight: 400 }
