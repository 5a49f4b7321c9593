.alert { display: flex; flex-wrap: wrap; align-items: center; margin: 0.5rem 1rem }

@media print { .alert { display: none } }
