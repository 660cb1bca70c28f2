.checklist { width: min(36rem, 100%); margin: 2rem auto }
