hgroup p { font-size: 0.87rem }
.fields { align-items: end }

@media (min-width: 720px) {
  .fields { grid-template-columns: repeat(4, 1fr) }
}
