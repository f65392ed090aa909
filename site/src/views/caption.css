/* Its height is fixed, so that the board doesn't move under the pointer. */
.caption {
  height: 3.9em;
  margin: 0;
  padding-top: 0.4rem;
  box-sizing: content-box;
  color: var(--faint-chalk);
  border-top: 1px dashed #ffffff2e;
  font-size: 0.92rem;
  line-height: 1.3;
  text-align: center;
  text-wrap: balance;
}

strong { color: var(--chalk); }
