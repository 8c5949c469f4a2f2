.unreadable { display: grid; gap: 0.5rem }
p { margin: 0 }

@media print {
  .unreadable { display: none }
}
