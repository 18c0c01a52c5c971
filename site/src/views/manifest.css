.settings { margin: 0.6rem 0 0; padding: 0; list-style: none; }

@media screen { .settings { display: none; } }

/* Paper has too little room for nine columns at their usual size. */
@media print {
  .manifest :global(:is(th, td)) { padding-inline: 0.3rem; font-size: 0.75rem; }
  .manifest :global(:is(th, th *, td:nth-child(2))) { white-space: normal; }
}
