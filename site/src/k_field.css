input { width: 100%; min-width: 0; padding-inline: 6px }
