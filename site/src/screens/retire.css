section { align-content: start }
