/* The room at the page's foot is inside the workspace, or it would push the desk under the top bar. */
section { grid-area: records; margin-bottom: 30px; padding-top: 4px }
.book { padding-top: 10px }

.curves {
  display: grid;
  grid-template-columns: repeat(auto-fill, minmax(min(100%, 310px), 1fr));
  gap: 22px 32px;
  margin-top: 14px;
}

article { gap: 6px }
