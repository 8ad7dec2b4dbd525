.tasters progress { width: 8rem }
.tasters .status { min-width: 6.5rem }
.tasters .remove { min-width: 2.5rem }
.tasters li > * { align-self: center }
