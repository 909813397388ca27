section { grid-area: records; padding-top: 4px }
.book { padding-top: 10px }

.curves {
  display: grid;
  grid-template-columns: repeat(auto-fill, minmax(min(100%, 310px), 1fr));
  gap: 22px 32px;
  margin-top: 14px;
}

article { gap: 6px }
