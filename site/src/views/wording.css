/* A respondent's words are in blue ink, with every space that they typed. */
.words {
  color: var(--ink);
  font: 500 var(--words-size, 1.2rem) / 1.35 var(--font-heading);
  white-space: pre-wrap;
}

.coded { font-size: 0.95rem }
.coded code { margin-inline-end: 0.15rem }
